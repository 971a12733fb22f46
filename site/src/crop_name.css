.since { color: inherit; font-size: .9em; font-weight: 400; white-space: nowrap }
