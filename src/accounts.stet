// Accounts and their storage allowances.
import json { Json }
import sql { Row }
import server/db { Tx }
import server/http { Created, Staff }
import server/row
import server/verbs { Verbs }
import ./access
import ./units { ByteCount, Name }

pub fn add_routes(edit router: http.Router<Text>) { router.change("POST /accounts", add_account) }

data NewAccount is Json { name: Name, allowance_bytes: ByteCount }
data Added is Json, Row { id: Int }

fn add_account(operator: Staff<Text>, edit tx: Tx, new: NewAccount) -> Created<Added> {
  Created(row.required(tx.execute_one<Added>("""
    insert into {access.accounts_for_operator(operator)} (name, allowance_bytes)
    values ({new.name}, {new.allowance_bytes}) returning *
    """)))
}
