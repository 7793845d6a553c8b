import server/scenarios { TestClient, move_clock }
import ./helpers {
  ann, april, hire, history_of_ann, load, logged_in, rows_before_history, subscribe, try_loading,
}
import ./main { with_first_release, with_server }

with scenarios

test "the history has each accepted purchase once, newest first, and says who loaded it" {
  with_server(() => {
    root = logged_in("root")
    (bill, sue) = (hire(root, "Bill", :billing), hire(root, "sue", :support))
    for id in [ann, "2"] { subscribe(root, id, 50) }
    expect history_of_ann(sue) == []

    for _ in 0..2 { load(root, ann, 100) }
    load(root, "2", 7)
    expect try_loading(bill, ann, 5, "2027-03-01T08:00:00Z", "late").status() == 400
    move_clock(-1m)
    bucket = try_loading(bill, ann, 30, april, "a").int_at("id")
    expect history_of_ann(sue) == ["purchase of 30 by Bill", "purchase of 100 by root"]

    first = sue.get("/subscribers/{ann}/history?limit=1")
    expect first.int_at("items.size") == 1 and first.int_at("items.0.bucket_id") == bucket
    expect first.text_at("items.0.at")
      == sue.get("/subscribers/{ann}/buckets").text_at("items.1.loaded_at")
    second = sue.get("/subscribers/{ann}/history?limit=1&after={first.text_at("next")}")
    expect second.int_at("items.size") == 1 and second.int_at("items.0.units") == 100
    expect sue.get("/subscribers/3/history").status() == 404
  })
}

test "purchases from before there was a history are in it, with their time of loading and no name" {
  with_first_release(rows_before_history, () => {
    root = logged_in("root")
    load(root, ann, 5)
    listed = root.get("/subscribers/{ann}/history")
    expect listed.int_at("items.size") == 3 and listed.text_at("items.0.by") == "root"
    expect listed.json_at("items.1")
      == `{"id":2,"kind":"purchase","at":"2027-02-06T11:00:00.000Z","units":10,"bucket_id":2}`
    expect listed.json_at("items.2")
      == `{"id":1,"kind":"purchase","at":"2027-01-05T10:00:00.000Z","units":100,"bucket_id":1}`
  })
}
