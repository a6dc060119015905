// What plain rules and patterns have in common.
import ./emails { Email }

// A line that gives a path or a pattern to a maintainer.
pub data Rule { line_number: Int, maintainer: Email }

// A rule that covers a path, and how many names deep it reaches into that path.
pub data Match { rule: Rule, depth: Size }
