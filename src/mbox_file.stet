// Writes a message as a dry run saves it.
import extra/mbox
import ./messages { Message }

// An mbox file has LF line endings. Its separator line has the run's time, like the Date header.
pub fn entry_for(message: Message) -> List<u8> {
  var entry = List<u8>()
  stored = mbox.Message {
    bytes: message.text.replace("\r\n", "\n").into_bytes(),
    sender: message.sender,
    received_at: message.date,
  }

  mbox.write(stored, edit entry)
  entry
}
