// Starting the server. The scenes of its routes are in scenes/, in a file for each subject.
import sql
import server/db { Schema }
import server/test_db

with main

test "a tank and its levels from before there were centimeters are shown as they were" {
  old = database.Migrations.steps[..8]  // Up to "create_shutoff".
  rows: List<sql.Sql> = [
    "insert into building (name) values ('Durango 12')",
    "insert into section (building_id, name) values (1, 'Cistern')",
    """
      insert into tank (building_id, name, section_id, capacity_liters, tolerance_liters)
      values (1, 'Cistern', 1, 20000, 100)
      """,
    """
      insert into level (building_id, tank_id, earliest, latest, liters) values
        (1, 1, '2026-06-01T06:00Z', '2026-06-01T06:00Z', 15000),
        (1, 1, '2026-07-01T06:00Z', '2026-07-01T06:00Z', 14000)
      """,
  ]

  test_db.run(main, old, inserts: rows, scene: () => {
    expect installer().get("/buildings/1").json_at("tanks.0.depth_cm") == "null"
    for day in ["from", "until"] {
      expect installer().get("/buildings/1").json_at("tanks.0.{day}") == "null"
    }

    levels = installer().get("/buildings/1/tanks/1/levels")
    expect levels.int_at("items.0.liters") == 14_000 and levels.json_at("items.0.cm") == "null"
    june = installer().get("/buildings/1/balance?from=2026-06-01&to=2026-06-30")
    expect june.json_at("sections.0.loss") == `{"least":800,"most":1200}`
  })
}
