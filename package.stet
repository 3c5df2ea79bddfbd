stet 55 sha384:26ddffcae810c9e652173bd82c143449b901fbec22662ef3d37be99e9c436ea6b13803723d2f2c6d0cbd96cded67af8a

// All that this program may access. If its code needs more, stet check says what to add.
limits src/main.stet
  // A link that the copy replaced may lead anywhere, and its target has to be read to tell.
  may read anything
  // Enforcing this slows a walk of empty files by about a tenth. `anything` wouldn't, but it would
  // let the program write to the trees.
  may edit $--list
  only src/follow may use system.any_path
  only src/list_file may use file_details.resolve_link, system.Path.parent
