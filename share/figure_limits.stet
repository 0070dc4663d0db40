// What a post's figures have to fit. The page tests these before it sends megabytes, and the server
// tests them again.

pub const max_figures = 4
pub const max_bytes = 5_000_000

pub const too_many = "A post can have up to four figures."

pub type FileName = Text where it.char_count() <= 200, "Keep a file's name to 200 characters."

pub type Caption = Text
  where not it.is_blank() and it.char_count() <= 500, "Write a caption of up to 500 characters."
