.notes { white-space: pre-wrap; overflow-wrap: anywhere }
textarea { min-height: 7rem }
