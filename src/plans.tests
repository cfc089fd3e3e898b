// Saving a plan, and being refused one.
import server/scenarios { kill, start }
import ./committee { ask_to_save, extension_plan, save_plan, sign_up, start_game, with_server }

with scenarios

test "a plan replaces the last one, survives a crash, and changes nothing yet" {
  with_server(() => {
    ann = sign_up("ann")
    game = start_game([ann], years: 3)
    (plan, town) = ("{game}/years/1/plan", ann.get("{game}/towns/ann").body)
    save_plan(ann, game, 1, extension_plan)
    save_plan(ann, game, 1, `{"redraw":{"D3":"F3"},"transfers":["D3"]}`)

    kill()
    start([])
    expect ann.get(plan).body == `{"redraw":{"D3":"F3"},"transfers":["D3"],"orders":[]}`
    expect ann.get("{game}/towns/ann").body == town
  })
}

test "a refused plan names the blocks at fault, and leaves the saved one alone" {
  with_server(() => {
    ann = sign_up("ann")
    game = start_game([ann], years: 3)
    plan = "{game}/years/1/plan"
    saved = ann.put(plan, extension_plan).body

    for (body, code, blocks) in [
      (`{"redraw":{"J1":"B3","J2":"B3"}}`, "cut_off", `["J1","J2"]`),
      (`{"redraw":{"A1":"A2"}}`, "no_school", `["A2"]`),
      (`{"redraw":{"B3":"F3"}}`, "holds_school", `["B3"]`),
      (`{"orders":[{"kind":"portable","site":"A1"}]}`, "no_school", `["A1"]`),
      (`{"orders":[{"kind":"school","site":"B3"}]}`, "site_is_full", `["B3"]`),
    ] {
      reply = ann.put(plan, body)
      expect reply.status() == 422 and reply.text_at("error") == code
      expect reply.json_at("blocks") == blocks
    }

    for body in [`{"redraw":{"K1":"B3"}}`, `{"transfers":["A9"]}`, `{"order":[]}`] {
      expect ann.put(plan, body).status() == 400
    }

    expect sign_up("stranger").put(plan, extension_plan).status() == 404
    expect ask_to_save(ann, game, 2, "\{}").status() == 409
    expect ann.get(plan).body == saved
  })
}

test "a plan may take 65,536 bytes, and can't transfer a block twice" {
  with_server(() => {
    ann = sign_up("ann")
    game = start_game([ann], years: 15)
    save_plan(ann, game, 1, `{"transfers":["D3"]}`.pad_end(65_536))
    expect ask_to_save(ann, game, 1, "\{}".pad_end(65_537)).status() == 413
    expect ask_to_save(ann, game, 1, `{"transfers":["D4","D4"]}`).status() == 400
    expect ann.get("{game}/years/1/plan").json_at("transfers") == `["D3"]`
  })
}
