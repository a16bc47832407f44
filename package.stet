stet 55 sha384:26ddffcae810c9e652173bd82c143449b901fbec22662ef3d37be99e9c436ea6b13803723d2f2c6d0cbd96cded67af8a

// All that this program may access. If its code needs more, stet check says what to add.
limits src/main.stet
  may edit $--out

  // A setting's path may be anywhere. Only src/filled can name one, and it only looks. All else
  // that's read is what the command line names.
  may read anything
  only src/filled may use system.any_path

  // The settings file's text stays in src/filled, which can't print it. These are all the questions
  // that can be asked about it, and src/review proves that a report depends only on their answers.
  only src/filled may use src/filled.stet except src/filled.read, src/filled.Filled.line_of, src/filled.Filled.is_left_blank, src/filled.Filled.has_variable, src/filled.Filled.passes, src/filled.Filled.raises, src/filled.Filled.meaning, src/filled.Filled.strays, src/filled.Computer.new, src/filled.Computer.look_for
  only src/main may use src/filled.read, Console, Log, Stderr, Stdout
  only src/review may use src/filled.stet except src/filled.read

foreign src/syntax sandboxed
