stet 55 sha384:26ddffcae810c9e652173bd82c143449b901fbec22662ef3d37be99e9c436ea6b13803723d2f2c6d0cbd96cded67af8a

// A link on the drive may point anywhere, and the survey has to see whether it's broken. With no
// `may edit` line, it can't change anything.
limits src/main.stet
  may read anything
  only src/main, src/scans may use files
  only src/scans may use system.any_path
