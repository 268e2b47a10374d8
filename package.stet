stet 55 sha384:26ddffcae810c9e652173bd82c143449b901fbec22662ef3d37be99e9c436ea6b13803723d2f2c6d0cbd96cded67af8a

// All that this program may access.
limits src/main.stet
  may listen on ($HOST or 127.0.0.1):($PORT or 8080)
  may connect to $DATABASE_URL

  // One file says which rows a statement can reach. Plain SQL can reach any.
  only src/access may use server/tables
  nobody may use db.unchecked

  // Each table has one writer. So editing a house type can't reach a lot, and changing a lot can't
  // reach what's installed.
  only src/house_types may use src/access.house_types_to_edit, src/access.revisions_to_add
  only src/lots may use src/access.lots_to_edit, src/access.versions_to_add, src/copies.save
  only src/copies may use src/access.rooms_to_add, src/access.circuits_to_add
  only src/copies may use src/access.points_to_add, src/access.links_to_add
  only src/work may use src/access.sites_to_edit, src/access.installed_points_to_edit
  only src/work may use src/access.confirmed_points_to_edit, src/access.finished_rework_to_add
