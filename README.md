# opener

Picks a handler for an action on typed items, from registrations and remembered choices, and decides
when a person should be asked again.
