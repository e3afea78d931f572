// Something that's wrong in a bench file or in a run's counts, worded for the person who wrote it.
pub data Mistake { line: Int, message: Text }
