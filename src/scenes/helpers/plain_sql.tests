// Sends SQL straight to a scene's database, to do what no route should be able to.
import sql
import server/db { Db }
import server/test_db

pub fn commit(statements: [sql.Statement]) {
  with db.Pool = db.new_pool(), Db = test_db.of_scene() {
    db.transaction(tx => {
      for statement in statements { tx.execute(statement) }
    })
  }
}

pub fn expect_commit_breaks(rule: Str, statements: [sql.Statement]) {
  var outcome = "it was committed"
  commit(statements) catch e { outcome = "{e}" }
  expect outcome == "it broke the rule {rule}"
}

pub fn expect_breaks(rule: Str, take statement: sql.Statement) {
  expect_commit_breaks(rule, [statement])
}
