// A photo catalog that passes a photo's storage to one of its savers when its holder leaves. Any
// number of copies can share the database.
//
// What must never happen, and what stops it:
// - Someone is charged for more than their allowance. The constraint within_allowance refuses it.
// - A handover or a rescue takes someone past their inherit limit. The rule within_inherit_limit
//   refuses it, going by a total that the database keeps itself.
// - Changing a limit puts a photo at risk, or changes anyone's saves or albums.
//   custody.pass_on_inherited only changes a photo's holder, and only once it has found the next.
// - Correcting a photo's size changes anyone's saves or albums. photos.correct_size writes only the
//   size and the charge, and rescues what then fits.
// - An account's usage isn't the sum of the photos it holds. The rule charges_add_up refuses it.
// - A photo is neither charged to one account nor in its grace period, or is both. The constraint
//   held_or_in_grace refuses it.
// - A handover skips an earlier willing saver with room. succession.stet proves the choice, and
//   that a batch reads enough savers for it. batches.tests tests the statements around it. A rescue
//   reads just the one saver, since the next rule leaves no other who could take the photo.
// - A photo is lost though a saver could hold it. Whatever gives an account room, or makes it
//   willing, has to call custody.rescue_for, and whatever shrinks a photo in grace has to call
//   custody.find_holders. The rule no_photo_stranded refuses a commit that forgot to.
// - A photo passes to someone who isn't willing to hold it. The rule holder_is_willing refuses it.
// - A photo that has savers goes before its grace period ends, or comes back afterward. The rules
//   not_removed_early, grace_not_shortened and not_rescued_late refuse it.
// - Someone withdraws a photo that they didn't upload. custody.give_up passes on any that's
//   inherited, and the rules not_withdrawn_by_heir, not_removed_by_heir and no_new_uploader refuse
//   it.
// - An album shows a photo that has gone, or has one as its cover. access.stet hides it until a job
//   removes it, and foreign keys then remove its entry.
// - Withdrawing or rescuing a popular photo fails, or holds everyone up. Neither touches the other
//   savers' rows, and main.tests searches every route for a request that does.
// - Writes that overlap undo each other, or end as they couldn't have one at a time. Each caller in
//   access.stet waits for a turn, and only one that's alone can offer photos around (turns.stet).
// - A long handover makes other requests fail. Writes may wait for longer than it may run, and
//   waits.WriteQueue keeps them from taking the connections that reads need.
// - A member reaches another's albums or saves. A statement can only name a table through
//   access.stet.

import cores
import keys
import settings
import system
import server/config
import server/db { Db }
import server/http
import server/slots { Slots }
import ./access { Role }
import ./accounts
import ./albums
import ./custody
import ./database
import ./photos
import ./saved
import ./waits

// The pool and the queue of writes are both given this, so that they agree.
const default_connections = 16

fn add_routes(edit router: http.Router<Text>) {
  accounts.add_routes(edit router)
  photos.add_routes(edit router)
  saved.add_routes(edit router)
  albums.add_routes(edit router)
  router.background(custody.remove_expired)
  router.health("/healthz", () => true)
}

// HOSTS lists the names that the server answers to, DATABASE_URL names the database, and SQL_POOL
// says how many connections it may have to that.
pub fn main() {
  system.private_file_modes()  // so that this machine's other users can't read what it saves
  host = settings.host("HOST") else "127.0.0.1"
  port = settings.port("PORT") else 8080
  admin_token = Keys.get("ADMIN_TOKEN") else fail config.invalid("ADMIN_TOKEN", "it isn't set")
  if not keys.has_min_size(admin_token, 16) {
    fail config.invalid("ADMIN_TOKEN", "it's under 16 bytes, so it could be guessed")
  }

  http_config = http.Config {
    max_body: 65_536,
    staff_role: Int(Role.operator),
    time_limit: waits.write_time_limit,
  }

  // Check the settings first, since a migration can't be undone.
  http_config.validate(host)

  // Writes are kept apart by the locks in turns.stet.
  var opened = db.open_from_settings(db.all_read_committed())
  connections = settings.int("SQL_POOL", 1) else default_connections
  opened.set_max_connections(connections)
  opened.migrate<database.Migrations>()
  order = waits.WriteQueue { connections, max_body: http_config.max_body }

  // Up to four cores serve requests. They share what's created above, and the database's
  // connections. Each has its own copy of anything that's created inside this call.
  with Slots = slots.SlotTable.new() {
    cores.each(config.core_count(port), _ => {
      with Db = opened {
        http.serve(
          host,
          port,
          http_config,
          request => access.sign_in(request, admin_token),
          http.json_errors,
          add_routes,
          order: order,
        )
      }
    })
  }
}
