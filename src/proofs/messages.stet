part of messages

proof fn headers_have_identifier(mail: smtp.Mail, date: Moment, id: Text) {
  require mail.message_id == id
  claim mail.header_text(date, "").contains("\r\nMessage-ID: <" + id + ">\r\n")
}

proof fn headers_have_addresses(mail: smtp.Mail, date: Moment) {
  require mail.to.size == 1, mail.cc.size == 0, mail.reply_to.size == 0
  require mail.sender.name == "", mail.to[0].name == ""
  claim mail.header_text(date, "").contains(
    "\r\nFrom: "
      + mail.sender.address.smtp_text()
      + "\r\nTo: "
      + mail.to[0].address.smtp_text()
      + "\r\n"
  )

  prove mail.address_headers()
    == "From: "
      + mail.sender.address.smtp_text()
      + "\r\nTo: "
      + mail.to[0].address.smtp_text()
      + "\r\n"

  headers_have_address_headers(mail, date)
}

proof fn headers_have_address_headers(mail: smtp.Mail, date: Moment) {
  claim mail.header_text(date, "").contains("\r\n" + mail.address_headers())
}

proof fn accurate_entries_fit(entries: [Drift], previous: Run, current: Run) {
  require every entry in entries { drift.is_accurate(entry, previous, current) }
  claim every entry in entries { wording.fits_its_lines(entry) }
}
