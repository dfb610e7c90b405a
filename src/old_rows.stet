// Reads the rows that earlier releases saved.
part of state

pub Item is store.Row {
  version = 2

  fn upgrade(take old: ItemV1) -> Item {
    Item {
      need_id: old.need_id,
      owner_id: old.owner_id,
      label: old.label,
      keeper_ids: if old.handover is :agreed(id) { [id] } else { [] },
      next_handover: match old.handover {
        :unplanned | :agreed(_) => :unplanned
        :asked(id) => :asked(id)
        :offered(id) => :offered(id)
        :declined(id) => :declined(id)
        :lapsed => :lapsed
      },
      is_packed: old.is_packed,
      loaded_by: old.loaded_by,
    }
  }
}

// From when an item had one keeper at most.
data ItemV1 {
  need_id: Text,
  owner_id: Text,
  label: Label,
  handover: HandoverV1 = :unplanned,
  is_packed: Bool = false,
  loaded_by: Text? = none,
}

pub ItemV1 is store.Row

type HandoverV1 = unplanned | asked(Text) | offered(Text) | agreed(Text) | declined(Text) | lapsed
