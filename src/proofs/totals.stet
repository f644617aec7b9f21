// Each sum over the records is one record's share, plus the same sum over the others.
part of totals

proof fn one_row_apart(
  records: SpecMap<Text, Record>,
  id: Text,
  record: Record,
  selection: Selection,
) {
  require identical(records.get(id), some(record))
  claim birds_reported(records, selection)
    == birds_reported(records.without(id), selection) + birds_selected(record, selection)
}

proof fn one_row_apart_by_group(
  records: SpecMap<Text, Record>,
  id: Text,
  record: Record,
  history: History,
  selection: Selection,
  edition: Int,
) {
  require identical(records.get(id), some(record))
  claim every group: Group {
    birds_in_group(records, history, selection, edition, group)
      == birds_in_group(records.without(id), history, selection, edition, group)
        + if group_of(history, record, edition) == group {
          birds_selected(record, selection)
        } else {
          0
        }
  }

  claim birds_in_doubt(records, history, selection, edition)
    == birds_in_doubt(records.without(id), history, selection, edition)
      + if group_of(history, record, edition) is some(group) and group.size() > 1 {
        birds_selected(record, selection)
      } else {
        0
      }
}
