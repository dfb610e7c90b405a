test "an item that an earlier release saved keeps its keeper, or its request, and its ticks" {
  saved = ItemV1 {
    need_id: "stove",
    owner_id: "bo",
    label: "Green",
    is_packed: true,
    loaded_by: "cy",
  }

  item = Item { need_id: "stove", owner_id: "bo", label: "Green", is_packed: true, loaded_by: "cy" }
  expect Item.upgrade(ItemV1 { ..saved, handover: :agreed("cy") })
    == Item { ..item, keeper_ids: ["cy"] }
  expect Item.upgrade(ItemV1 { ..saved, handover: :offered("cy") })
    == Item { ..item, next_handover: :offered("cy") }
  expect Item.upgrade(ItemV1 { ..saved, handover: :asked("cy") })
    == Item { ..item, next_handover: :asked("cy") }
  expect Item.upgrade(ItemV1 { ..saved, handover: :declined("cy") })
    == Item { ..item, next_handover: :declined("cy") }
  expect Item.upgrade(ItemV1 { ..saved, handover: :lapsed })
    == Item { ..item, next_handover: :lapsed }
  expect Item.upgrade(saved) == item
}
