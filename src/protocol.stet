// The lines that a client and the server exchange. PROTOCOL.md describes them.
must not panic

pub const max_line_size = 1024

// The name of a file that may be shared. It can't leave the folder, or name a hidden file.
pub type Name = Text where is_name(it), "isn't the name of a shared file"

fn is_name(text: Str) -> Bool {
  1 <= text.size <= 255
    and not text.starts_with(".")
    and text.bytes.all(byte => byte >= ' ' and byte != '/' and byte != '\\')
}

pub table Refusal | meaning: Str {
  bad_request     | "the server didn't understand the request"
  unreadable      | "the server couldn't read its files"
  full            | "the server has too many clients"
}

// A line from the client.
pub type Request = list

// A line from the server.
pub type Reply = file(size: Size, name: Name) | end | error(Refusal)

pub fn Request.parse(line: [u8]) -> Request? {
  if line == "list" { :list } else { none }
}

pub fn Reply.line(self) -> Text {
  match self {
    :file(size, name) => "file {size} {name}\n"
    :end => "end\n"
    :error(refusal) => "error {refusal.name}\n"
  }
}
