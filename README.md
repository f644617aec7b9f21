# Bird Checklist Splits
An HTTP service that publishes revised bird checklists, and restates past counts when species are
split or combined.
