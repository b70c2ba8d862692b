// Starts the server, which embeds the built page. Its settings are HOST, PORT, HOSTS, DATA,
// STET_BEHIND_PROXY, ADMIN_EMAIL, ADMIN_PASSWORD and those in mail_settings.stet.

import cores
import settings
import system
import server/account as logins
import server/backend
import server/built_page
import server/compression
import server/config
import server/earlier_pages
import server/email_codes
import server/http
import server/members
import server/private_rows
import server/saved_state
import ./access
import ./drafts
import ./exercises
import ./people
import ./privacy
import ./routes
import ./state { database }

// Nothing can look inside a draft but the function that gives users their own.
claim never uses private_rows.read_as except [access.own_draft]

// privacy.stet proves that each of these only reads the caller's, so add any other there too.
claim never uses access.own_draft except [drafts.mine, drafts.save, exercises.list]

// Who is disabled is in both the accounts and `State.disabled_at`. So an account is only disabled,
// enabled or removed by a function which claims to change that table too.
claim never uses members.disable except [people.set_disabled]
claim never uses members.enable except [people.set_disabled]
claim never uses members.withdraw_invitation except [people.withdraw]
claim never uses members.remove_account
claim never uses members.delete_account

// An address with a plus sign before its @ can't make its own account, and is mailed no code.
claim before backend.sign_up_with_code(email: address) {
  every at, byte in address.bytes {
    if byte == '@' { not address.bytes[..at].has('+') }
  }
}

// The same goes for one with a character outside ASCII, which may respell someone's mailbox.
claim before backend.sign_up_with_code(email: address) {
  every byte in address.bytes { byte < 128 }
}

// Every way of signing up goes through one of these, so there's no way around those.
claim never uses logins.sign_up_with_rules except [backend.sign_up_with_code]
claim never uses email_codes.request except [backend.sign_up_with_code]
claim never uses members.add_account

fn main() {
  system.private_file_modes()  // so that this machine's other users can't read what it saves
  host = settings.host("HOST") else "127.0.0.1"
  port = settings.port("PORT") else 8080
  routes.config().validate(host)  // so that a bad setting stops it before it upgrades the data
  var page = built_page.load()
  with saved_state.Store = database.open(state.store_options) {
    // After a deploy, a returning visitor then downloads only what has changed in the scripts.
    earlier_pages.remember(edit page, database.upload_folder().path)
    people.add_first_admin()

    // Up to four cores serve requests. They share what's provided above, and each has its own
    // copy of anything that's created inside this call (stet doc SERVICE.cores).
    cores.each(config.core_count(port), _ => {
      http.serve(
        host,
        port,
        routes.config(),
        routes.identify,
        backend.error_response,
        store: database.upkeep(),
        router => {
          routes.add(edit router)

          router.public_page("GET /*", page)
          router.health("/healthz", () => true)
        },
        order: compression.Gzipped(),
      )
    })
  }
}
