// Lemmas that carry what's known of the board and the records over to the results.
part of tournament

// All that `run` has worked out by its last line.
spec data Ending {
  contenders: [Contender],
  played: Played,
  survivors: [Survivor],
  placements: [Placement],
  fates: Map<Contender, Fate<Size>>,
}

spec fn Ending.is_sound(self) -> Bool {
  board = @played.board
  is_ranked(@contenders)
    and is_history(@contenders, board, @played.records)
    and board.is_listed_by(@survivors)
    and (every i, a in @survivors {
      every b in @survivors[..i] { a.id != b.id }
    })
    and @placements.size == board.homes.size
    and (every id, placement in @placements {
      is_within(board.ground[id], @survivors, placement.position)
        and @survivors[placement.position].id == board.homes[id]
        and placement.is_merged == (board.homes[id] != id)
    })
    and are_fates_of(@fates, @contenders, @played.records, @placements)
}

proof fn Ending.fates_are_fair(self) {
  require @is_sound()
  claim every contender, fate in @fates {
    is_fair(@played.board.rules, contender, fate, @survivors)
      and accounts_for(contender.region.extent, fate, extents_of(@survivors))
  } by {
    if @contenders.find(contender) is some(at) {
      nothing_goes_missing(
        contender.region.extent,
        @played.records[at],
        @played.board.ground,
        @placements,
        extents_of(@survivors),
      )
    }
  }
}

proof fn Ending.slivers_are_cleared(self) {
  require @is_sound()

  spec board = @played.board
  spec spans = extents_of(@survivors)
  claim every contender, fate in @fates {
    is_cleared(
      contender.region.extent,
      board.rules.least_length(contender.region.kind),
      fate,
      spans,
    )
  } by {
    if @contenders.find(contender) is some(at) {
      least_length = board.rules.least_length(contender.region.kind)
      record = @played.records[at]
      fate_is_cleared(
        contender.region.extent, least_length, record, board.ground, @placements, spans,
      )
    }
  }
}

// A piece that arrived is in its contender's fate, and none of it is lost.
proof fn Ending.piece_is_in_its_fate(self, id: Size) {
  require @is_sound(), id < @placements.size

  spec arrival = @played.board.arrivals[id]
  claim @fates.get(arrival.contender) is some(fate)
    and fate.spans.has(@placements[id].position)
    and arrival.contender.region.extent.covers(arrival.extent)
    and every position in arrival.extent.start..arrival.extent.end {
      times_lost(fate.losses, position) == 0
    }

  prove every record in @played.records {
    every each in record.survivors {
      if each == id {
        every position in arrival.extent.start..arrival.extent.end {
          times_lost(record.losses, position) == 0
        }
      }
    }
  } by {
    prove every position in arrival.extent.start..arrival.extent.end {
      if record.survivors.has(id) { times_held(record.pieces, position) > 0 }
    }
  }
}

proof fn Ending.spans_were_found(self) {
  require @is_sound()
  claim every at, survivor in @survivors {
    was_found(@played.board.rules, survivor.region.extent, at, @fates)
  } by {
    board = @played.board
    span = survivor.region.extent
    prove every id, arrival in board.arrivals {
      if board.homes[id] == survivor.id {
        @fates.get(arrival.contender) is some(fate)
          and fate.spans.has(at)
          and every position in span.start..span.end {
            if arrival.extent.carries(position, span) {
              arrival.contender.region.extent.carries(position, span)
                and times_lost(fate.losses, position) == 0
            }
          }
      }
    } by {
      @piece_is_in_its_fate(id)
    }

    prove every last in span.start..span.end {
      every next in span.start..span.end {
        if is_bridge(board.rules, last, next, survivor.id, board.arrivals, board.homes) {
          is_bridged(board.rules, last, next, at, @fates)
        }
      }
    } by {
      @bridge_is_in_the_fates(last, next, at)
    }

    unfold is_made_of(board.rules, span, survivor.id, board.arrivals, board.homes)
    unfold was_found(board.rules, span, at, @fates)
  }
}

proof fn Ending.bridge_is_in_the_fates(self, last: Int, next: Int, at: Size) {
  require @is_sound(), at < @survivors.size

  spec board = @played.board
  spec home = @survivors[at].id

  require is_bridge(board.rules, last, next, home, board.arrivals, board.homes)

  claim is_bridged(board.rules, last, next, at, @fates)

  prove every id, arrival in board.arrivals {
    if board.homes[id] == home {
      @fates.get(arrival.contender) is some(fate)
        and fate.spans.has(at)
        and (if arrival.extent.has(last) { is_supplied(last, at, @fates) })
        and if arrival.extent.has(next) { is_supplied(next, at, @fates) }
    }
  } by {
    @piece_is_in_its_fate(id)
  }

  unfold is_bridge(board.rules, last, next, home, board.arrivals, board.homes)
  unfold is_bridged(board.rules, last, next, at, @fates)
}

proof fn no_joins_no_gaps(
  rules: Rulebook,
  survivors: [Survivor],
  fates: Map<Contender, Fate<Size>>,
) {
  require not rules.has_joins()
  require every at, survivor in survivors { was_found(rules, survivor.region.extent, at, fates) }
  claim every at, survivor in survivors { are_gaps_of([], survivor.region.extent, at, fates) }
}

spec fn Ending.leads(self) -> [Contender] {
  require @is_sound()

  @survivors.map(survivor => @played.board.arrivals[survivor.id].contender)
}

proof fn Ending.spans_are_led(self) {
  require @is_sound()
  claim every at, survivor in @survivors { is_led_by(survivor, at, @leads()[at], @fates) } by {
    board = @played.board
    lead = board.arrivals[survivor.id].contender
    @piece_is_in_its_fate(survivor.id)
    prove @placements[survivor.id].position == at
    prove every other, fate in @fates {
      if fate.spans.has(at) {
        not other.beats(lead) and fate.outcome != if other == lead { :merged } else { :kept }
      }
    } by {
      if @contenders.find(other) is some(i) {
        record = @played.records[i]
        prove any id in record.survivors { board.homes[id] == survivor.id }
        prove (other == lead) == record.survivors.has(survivor.id)
        prove not other.beats(lead)
      }
    }
  }
}

proof fn Ending.losses_are_deserved(self) {
  require @is_sound()
  claim every contender, fate in @fates {
    every loss in fate.losses {
      is_deserved(@played.board.rules, contender, loss, @fates, @leads())
    }
  } by {
    if @contenders.find(contender) is some(at) {
      if @played.records[at].losses.first_where(each => is_renumbered(loss, each, @placements))
          is some(first) {
        @loss_is_deserved(contender, loss, first)
      }
    }
  }
}

proof fn Ending.loss_is_deserved(self, loser: Contender, loss: Loss<Size>, first: Loss<Size>) {
  require @is_sound(), is_renumbered(loss, first, @placements)
  require contest.is_deserved(@played.board.rules, loser, first, @played.board.arrivals)
  claim is_deserved(@played.board.rules, loser, loss, @fates, @leads())

  board = @played.board
  @piece_is_in_its_fate(first.winner.span)
  prove every id, arrival in board.arrivals {
    @fates.has(arrival.contender) and arrival.contender.region.extent.covers(arrival.extent)
  } by {
    @piece_is_in_its_fate(id)
  }

  unfold is_deserved(board.rules, loser, loss, @fates, @leads())
}

proof fn Ending.merges_follow_rules(self) {
  require @is_sound()
  claim every contender, fate in @fates {
    every at in fate.spans {
      @leads().get(at) == contender
        or was_merged_by_rule(@played.board.rules, contender, at, @fates)
    }
  } by {
    if @contenders.find(contender) is some(i) {
      if @played.records[i].survivors.first_where(id => @placements[id].position == at)
          is some(id) {
        @piece_was_merged_by_rule(id)
      }
    }
  }
}

proof fn Ending.piece_was_merged_by_rule(self, id: Size) {
  require @is_sound(), id < @placements.size

  spec board = @played.board
  spec at = @placements[id].position
  spec contender = board.arrivals[id].contender
  claim @leads().get(at) == contender or was_merged_by_rule(board.rules, contender, at, @fates)

  board.piece_has_stronger_host(id)
  prove every host, arrival in board.arrivals {
    if board.homes[host] == board.homes[id] {
      @fates.get(arrival.contender) is some(fate) and fate.spans.has(at)
    }
  }
}

proof fn nothing_goes_missing(
  extent: Extent,
  record: Record,
  ground: [Extent],
  placements: [Placement],
  spans: [Extent],
) {
  require record.is_true_to(ground), record.accounts_for(extent), placements.size == ground.size
  require every id, placement in placements {
    spans.get(placement.position) is some(span) and span.covers(ground[id])
  }

  claim if record.fate(placements) returns fate { accounts_for(extent, fate, spans) }

  if record.fate(placements) returns fate {
    prove every position in extent.start..extent.end {
      if times_lost(record.losses, position) != 1 {
        any at in fate.spans { spans[at].has(position) }
      }
    } by {
      prove times_held(record.pieces, position) == 1
      if record.pieces.find_where(piece => piece.has(position)) is some(k) {
        prove fate.spans.has(placements[record.survivors[k]].position)
      }
    }
  }
}
