// Decides at which scene a reader begins. Only names are compared.
import ./packed { Damaged, Packed }

// A name from the command line needn't be UTF-8.
pub type Start = first | named(List<u8>)

pub type NotFound = name(List<u8>)

pub NotFound is Shown {
  fn text(self) -> Text {
    match self {
      :name(name) => "there's no scene named {name.utf8_lossy()}"
    }
  }
}

pub fn find(story: Packed, start: Start) -> u32 fails Damaged | NotFound {
  match start {
    :first => 0
    :named(name) =>
      u32(story.names().find_where(own => own.bytes == name) else fail NotFound.name(name))
  }
}
