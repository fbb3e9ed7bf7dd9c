// Accounts and their storage allowances.
import error
import format { Flat }
import json { Json }
import sql { Row }
import server/auth
import server/db { Page, Tx }
import server/http { Created, Staff }
import server/row
import server/row_ids { Id }
import server/verbs { Verbs }
import ./access { Accounts, Member, MemberAlone, OperatorAlone }
import ./custody { Choice, Held, Outcome }
import ./storage
import ./units { ByteCount, Name, Paging }
import ./waits

pub fn add_routes(edit router: http.Router<Text>) {
  router.query("GET /accounts", list_accounts)
  router.change("POST /accounts", add_account)

  // A token is never stored, so a retry can't be sent the same one. It gets a new one.
  router.change("POST /accounts/:id/token", replace_token, key: :ignored)
  router.query("GET /me", show_own_account)
  router.with(waits.alone_options, alone => {
    alone.change("PUT /accounts/:id/allowance", set_allowance)
    alone.change("PUT /me/inherit-limit", set_inherit_limit)
    alone.change("DELETE /me/inherit-limit", remove_inherit_limit)
    alone.change("DELETE /me", close_account)
  })
}

data Account is Row {
  id: Id<Accounts>,
  name: Text,
  allowance_bytes: Int,
  used_bytes: Int,
  inherit_limit_bytes: Int?,
  inherited_bytes: Int,  // The part of `used_bytes` that others uploaded.
}

Account is Json { writes_null = true }

fn list_accounts(operator: Staff<Text>, edit tx: Tx, paging: Paging) -> Page<Account> {
  tx.page<Account>(access.accounts_for_operator(operator), "id", paging.page())
}

data NewAccount is Json { name: Name, allowance_bytes: ByteCount }

fn add_account(operator: Staff<Text>, edit tx: Tx, new: NewAccount) -> Created<Account> {
  Created(row.required(tx.execute_one<Account>("""
    insert into {access.accounts_for_operator(operator)} (name, allowance_bytes)
    values ({new.name}, {new.allowance_bytes}) returning *
    """)))
}

data NewAllowance is Json { allowance_bytes: ByteCount }

fn set_allowance(caller: OperatorAlone, edit tx: Tx, id: Int, new: NewAllowance) -> Account {
  accounts = access.accounts_for_operator(caller.operator)
  if new.allowance_bytes < error.found(tx.find<Account>(accounts, id)).used_bytes {
    fail error.conflict("the account already uses more than that", code: "allowance_in_use")
  }

  tx.execute("update {accounts} set allowance_bytes = {new.allowance_bytes} where id = {id}")
  custody.rescue_for(edit tx, id)
  row.required(tx.find<Account>(accounts, id))
}

// The account's last token stops working.
fn replace_token(operator: Staff<Text>, edit tx: Tx, id: Int) -> http.Response {
  token = auth.new_token()
  tx.must_change(
    "update {access.accounts_for_operator(operator)} set token_hash = {token.hash} where id = {id}"
  )
  http.json_with_token(201, "token", token)
}

fn show_own_account(member: Member, edit tx: Tx) -> Account {
  row.required(tx.one<Account>("select * from {member.account()}"))
}

data NewLimit is Json { inherit_limit_bytes: ByteCount }
data LimitReply is Json { account: Flat<Account>, handed_over: Int }

fn set_inherit_limit(caller: MemberAlone, edit tx: Tx, new: NewLimit) -> LimitReply {
  change_limit(edit tx, caller, new.inherit_limit_bytes)
}

fn remove_inherit_limit(caller: MemberAlone, edit tx: Tx) -> LimitReply {
  change_limit(edit tx, caller, none)
}

fn change_limit(edit tx: Tx, caller: MemberAlone, limit: Int?) -> LimitReply {
  member = caller.member
  tx.must_change("update {member.account()} set inherit_limit_bytes = {limit}")
  var handed_over = 0
  if storage.space_of(edit tx, member).left_in_limit is some(left) and left < 0 {
    handed_over = custody.pass_on_inherited(edit tx, caller, excess: -left)
  }

  custody.rescue_for(edit tx, member.id)
  LimitReply { account: Flat(show_own_account(member, edit tx)), handed_over }
}

// The choice applies to the member's own uploads. The oldest photos find holders first.
fn close_account(caller: MemberAlone, edit tx: Tx, choice: Choice) -> Outcome {
  member = caller.member
  held = tx.all<Held>("select * from {custody.held_by(member)} held order by id")
  outcome = custody.give_up(edit tx, caller, held, choice.others)

  still_saved = tx.all<Int>("select photo_id from {member.saves()}")
  _ = custody.drop_saves(edit tx, member, still_saved)
  tx.must_change("delete from {member.account()}")
  outcome
}
