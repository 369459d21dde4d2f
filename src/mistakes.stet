// What's wrong with a family's file.

// The message is in words for the person who wrote the file.
pub data Mistake { message: Text }

pub fn mistake(message: Str) -> Mistake { Mistake { message } }

// As in "family.txt: line 2: Ava is named twice".
pub fn Mistake.in_file(self, path: Path) -> Text { "{path.display()}: {@message}" }
