// Every change that a user can make, and the functions that make them for the rules that say
// "whatever happens". A new call that changes an urn needs a case here.
part of proved

pub type Change<T: Owned> =
  | add(T, Int)
  | offer(T, Int)
  | set_weight(Handle<T>, Int)
  | overwrite(Handle<T>, T)
  | remove(Handle<T>)
  | draw_and_remove(Int)
  | draw_and_set_aside(Int)
  | set_aside(Handle<T>)
  | put_back(Handle<T>)
  | put_back_first
  | put_all_back
  | empty

fn apply<T: Owned>(edit items: Urn<T>, take change: Change<T>) {
  match take change {
    :add(item, weight) => _ = items.add(item, weight)
    :offer(item, weight) => _ = items.offer(item, weight)
    :set_weight(handle, weight) => items.set_weight(handle, weight)
    :overwrite(handle, item) => edit_changes_one_item(edit items, handle, item)
    :remove(handle) => _ = items.remove(handle)
    :draw_and_remove(ticket) => _ = items.draw_and_remove(ticket)
    :draw_and_set_aside(ticket) => _ = draw_and_set_aside_matches_draw(edit items, ticket)
    :set_aside(handle) => items.set_aside(handle)
    :put_back(handle) => items.put_back(handle)
    :put_back_first => _ = items.put_back_first()
    :put_all_back => items.put_all_back()
    :empty => _ = items.empty()
  }
}

// Makes a change to an urn, and to a twin that never sets anything aside.
fn apply_to_both<T: Owned + Copy>(edit items: Urn<T>, edit twin: Urn<T>, change: Change<T>) {
  proved require items.differs_only_in_line(twin) and twin.aside_count() == 0
  claim items.differs_only_in_line(twin) and twin.aside_count() == 0

  match change {
    // `offer_matches_add` proves that an offer is the same as an add.
    :add(item, weight) | :offer(item, weight) => {
      _ = items.add(item, weight) catch _ {}
      _ = twin.add(item, weight) catch _ {}
    }
    :set_weight(handle, weight) => {
      items.set_weight(handle, weight) catch _ {}
      twin.set_weight(handle, weight) catch _ {}
    }
    :overwrite(handle, item) => {
      edit_changes_one_item(edit items, handle, item)
      edit_changes_one_item(edit twin, handle, item)
    }
    :remove(handle) => _ = (items.remove(handle), twin.remove(handle))
    :draw_and_remove(ticket) => _ = twin.remove(items.draw_and_remove(ticket).handle) catch _ {}
    :draw_and_set_aside(ticket) => items.draw_and_set_aside(ticket, _ => {}) catch _ {}
    :set_aside(handle) => items.set_aside(handle) catch _ {}
    :put_back(handle) => items.put_back(handle) catch _ {}
    :put_back_first => _ = items.put_back_first()
    :put_all_back => items.put_all_back()
    :empty => _ = (items.empty(), twin.empty())
  }
}

// Makes a change to two urns whose handles differ. The change names items by `fresh`'s handles.
fn apply_in_pairs<T: Owned + Copy>(
  edit items: Urn<T>,
  edit fresh: Urn<T>,
  edit pairs: Map<Handle<T>, Handle<T>>,
  change: Change<T>,
) {
  proved require urn.are_paired(fresh, items, pairs)
  claim urn.are_paired(fresh, items, pairs)

  match change {
    // `offer_matches_add` proves that an offer is the same as an add.
    :add(item, weight) | :offer(item, weight) => {
      partner = some(items.add(item, weight)) catch _ { none }
      handle = some(fresh.add(item, weight)) catch _ { none }
      if handle is some(key) and partner is some(value) { pairs[key] = value }
    }
    :set_weight(handle, weight) => if pairs.get(handle) is some(partner) {
      items.set_weight(partner, weight) catch _ {}
      fresh.set_weight(handle, weight) catch _ {}
    }
    :overwrite(handle, item) => if pairs.get(handle) is some(partner) {
      edit_changes_one_item(edit items, partner, item)
      edit_changes_one_item(edit fresh, handle, item)
    }
    :remove(handle) => if pairs.get(handle) is some(partner) {
      _ = (items.remove(partner), fresh.remove(handle))
    }
    :draw_and_remove(ticket) => {
      proof urn.draws_match(fresh, items, pairs, ticket)
      _ = items.draw_and_remove(ticket) catch _ {}
      _ = fresh.draw_and_remove(ticket) catch _ {}
    }
    :draw_and_set_aside(ticket) => {
      proof urn.draws_match(fresh, items, pairs, ticket)
      items.draw_and_set_aside(ticket, _ => {}) catch _ {}
      fresh.draw_and_set_aside(ticket, _ => {}) catch _ {}
    }
    :set_aside(handle) => if pairs.get(handle) is some(partner) {
      items.set_aside(partner) catch _ {}
      fresh.set_aside(handle) catch _ {}
    }
    :put_back(handle) => if pairs.get(handle) is some(partner) {
      items.put_back(partner) catch _ {}
      fresh.put_back(handle) catch _ {}
    }
    :put_back_first => _ = (items.put_back_first(), fresh.put_back_first())
    :put_all_back => {
      items.put_all_back()
      fresh.put_all_back()
    }
    :empty => _ = (items.empty(), fresh.empty())
  }
}
