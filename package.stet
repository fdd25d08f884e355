stet 55 sha384:26ddffcae810c9e652173bd82c143449b901fbec22662ef3d37be99e9c436ea6b13803723d2f2c6d0cbd96cded67af8a

// All that this program may access. If its code needs more, stet check says what to add.
limits src/main.stet
  may edit $--folder

// Without TZ, SQLite would ignore her time zone, in a condition or in a full-text index of a view.
foreign src/writer sandboxed with TZ

foreign src/database sandboxed with TZ
