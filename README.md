# Peaks as They Emerge

A TCP server that turns a chemical detector's streaming signal into measured peaks.
