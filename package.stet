stet 55

limits
  // The package itself can't print, log, save or send anything, so nothing leaks out that way.
  only demo/, test/ may use ports
