# Test Fleet Picker

A TCP server that picks a short list of test cars in which every pair of options appears.
