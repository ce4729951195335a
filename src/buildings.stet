// The buildings that the installer looks after.
import json { Json }
import server/db { Tx }
import server/http { Created, Staff }
import server/row
import server/verbs { Verbs }
import ./access
import ./api { Added, Name }

pub fn add_routes(edit router: http.Router<Text>) { router.change("POST /buildings", add_building) }

data NewBuilding is Json { name: Name }

fn add_building(installer: Staff<Text>, edit tx: Tx, new: NewBuilding) -> Created<Added> {
  Created(
    row.required(
      tx.execute_one<Added>(
        "insert into {access.all_buildings(installer)} (name) values ({new.name}) returning id"
      )
    )
  )
}
