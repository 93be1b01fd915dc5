stet 55 sha384:26ddffcae810c9e652173bd82c143449b901fbec22662ef3d37be99e9c436ea6b13803723d2f2c6d0cbd96cded67af8a

// All that this program may access. If its code needs more, stet check says what to add.
limits src/main.stet
  may edit args
  // `args` is empty if a command line is wrong or asks for help, and src/own_output then has to ask
  // whether the output leads to a file that it names. A list here would deny that, and print the
  // denial into the log. So src/main.stet claims that only the log and /proc/locks are read.
  may read anything
  may run /proc/self/exe add *
  nobody may use system.any_path
