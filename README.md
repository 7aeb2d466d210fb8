# classlist

Turns a class list that was pasted from an email into pupils' records and short cubby labels. It's a library in Stet, for a Go program to call.
