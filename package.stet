stet 55 sha384:26ddffcae810c9e652173bd82c143449b901fbec22662ef3d37be99e9c436ea6b13803723d2f2c6d0cbd96cded67af8a

// All that this program may access. If its code needs more, stet check says what to add.
limits src/main.stet
  may edit $1
  only src/access, src/blocks, src/glance, src/journal, src/locks, src/pages, src/plain/pager may use files
  only src/filing may use src/packing.filed
  only src/nodes may use src/packing.entry_for, src/packing.with_loans
  only src/nodes may use src/catalog_header.start, src/catalog_header.set_title_root, src/catalog_header.set_word_root
  only src/catalog_header, src/nodes, src/space may use src/pages.Pages.set_word, src/pages.Pages.write, src/pages.Pages.move
