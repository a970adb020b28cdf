stet 55 sha384:26ddffcae810c9e652173bd82c143449b901fbec22662ef3d37be99e9c436ea6b13803723d2f2c6d0cbd96cded67af8a

// All that this program may access. If its code needs more, stet check says what to add.
limits src/main.stet
  // A link in the store may lead anywhere, and the lookup has to follow it.
  may read anything
  // This is the store. The claims at the top of src/main.stet say when it's edited.
  may edit $1
  only src/moving may use files except files.read
