// Puts the failure of a file operation into words.
import io

// It leaves out the path, which its callers name in their own ways.
pub fn reason_for(error: io.Error) -> Text {
  io.Error { path: "", reason: error.reason }.unquoted().trim_prefix(": ")
}
