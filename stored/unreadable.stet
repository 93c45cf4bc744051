// Why a saved directory can't be used, when every read has worked.
import ../tree/index { BlockNumber }

pub type Unreadable =
  | damaged_label
  | unknown_version
  | wrong_hash
  | damaged_block(BlockNumber)
  | mixed_saves

pub Unreadable is Shown {
  fn text(self) -> Text {
    match self {
      :damaged_label => "the directory's label is damaged"
      :unknown_version => "the directory's label is from an unknown version"
      :wrong_hash => "the directory was saved with another seed or hash"
      :damaged_block(number) => "block {number} of the directory is damaged"
      :mixed_saves => "the directory's label and blocks aren't all from one save"
    }
  }
}
