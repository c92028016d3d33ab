node,email
N12,ann@cable.example
N14,ann@cable.example
N14,bo@cable.example
