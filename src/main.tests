// A scene runs the real server beside an empty database. The scenes are in scenes/, by subject.
import server/db { Schema }
import server/test_db

pub fn with_server(scene: fn()) { test_db.run(main, database.Migrations.steps, scene) }
