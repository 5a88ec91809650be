# Jobs After a Depot Closes

Settles employees' claims to the remaining jobs when a depot closes. So far it reads a closure, such as examples/south.json, and prints who ends up where, and why.
