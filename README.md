# Names on New Land

Name the features of a new island, and see what later settlers make of those names.
