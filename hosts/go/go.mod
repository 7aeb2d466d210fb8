module classlist

go 1.22
