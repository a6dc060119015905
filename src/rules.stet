// What plain rules and patterns have in common.
import ./emails { Email }

// Gives a path or a pattern to a maintainer. It's known by the first line that does that.
pub data Rule { line_number: Int, maintainer: Email, repeated_on: List<Int> = [] }

pub spec fn Rule.is_on(self, line: Int) -> Bool { line == @line_number or @repeated_on.has(line) }

pub fn Rule.all_lines(self) -> List<Int> { [@line_number] + @repeated_on }

// A rule that covers a path, and how many names deep it reaches into that path.
pub data Match { rule: read Rule, depth: Size }
