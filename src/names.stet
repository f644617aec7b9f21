// The names that a record's observer and its standing rulings have given it.
part of history

// `filed` is borrowed, since most records never get another name and so need no list.
data Names {
  filed: Str,
  later: List<Text> = [],      // the ruled names, and the new spellings of any given name
  protected: List<Text> = [],  // those that it had before a merger, which a split has to keep
}

fn Names.is_given(self, name: Text) -> Bool { name == @filed or @later.has(name) }

// Takes a record's names through this step. `species` is its group before the step.
fn Step.carry_names(self, species: [Text], edit names: Names) {
  claim every now: Text {
    names.is_given(now) == @spells_given(species, old names, now)
  }

  claim every now: Text {
    names.protected.has(now)
      == if any was in species { lineage.merges(@changes, was) } {
        @spells_given(species, old names, now)
      } else {
        @spells(species, old names.protected, now)
      }
  }

  // An edition's changes take effect at once, so a name that's added here isn't renamed again.
  given = species.filter_map(was => if names.is_given(was) { @renamed.get(was) } else { none })
  protected =
    species.filter_map(was => if names.protected.has(was) { @renamed.get(was) } else { none })

  names.later.append(given)
  if species.any(name => @merged.has(name)) {
    names.protected = names.later
    names.protected.push(names.filed)
  } else {
    names.protected.append(protected)
  }
}

// Whether this is one of `names`, or the new name of one that's among these species.
spec fn Step.spells(self, species: [Text], names: [Text], now: Text) -> Bool {
  names.has(now)
    or any was in species { names.has(was) and lineage.renamed_to(@changes, was) == now }
}

// The same, for all of the names that a record has been given.
spec fn Step.spells_given(self, species: [Text], names: Names, now: Text) -> Bool {
  names.is_given(now) or any was in species {
    names.is_given(was) and lineage.renamed_to(@changes, was) == now
  }
}
