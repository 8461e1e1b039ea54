// How a command ends.

pub table Exit | code: u8 {
  done         | 0
  refused      | 1
  trouble      | 2
  short        | 3
}

// What a command has to tell the user.
pub data Outcome {
  output: Text,
  said_once: Text? = none,  // a line of the output that no later command can print again
  warnings: List<Text> = [],
  created_file: Bool = false,
  exit: Exit = :done,
}
