module village

go 1.22
