// A reason to stop a command, in words for the editor.
pub data Problem { message: Text }
