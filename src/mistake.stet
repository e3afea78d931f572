// Something that's wrong in a bench file, worded for the person who wrote it.
pub data Mistake { line: Int, message: Text }
