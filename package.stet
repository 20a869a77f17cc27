stet 55

limits
  // The package handles the secret, so its own code can't print, log, save or send anything.
  only demo/, bench/ may use ports
