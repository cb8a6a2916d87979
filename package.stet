stet 55 sha384:26ddffcae810c9e652173bd82c143449b901fbec22662ef3d37be99e9c436ea6b13803723d2f2c6d0cbd96cded67af8a

// All that this program may access. If its code needs more, stet check says what to add.
limits src/main.stet
  may edit args, /dev/pts
  // These allow Unix sockets, wherever the ledger is, and no network address. Check can't trace the
  // socket's absolute path, so it guesses that the options are needed here too. They aren't.
  may listen on /
  may connect to /
  only src/control, src/simulator/rack may use system.any_path
  only src/control, src/terminals, src/simulator/rack may use network
