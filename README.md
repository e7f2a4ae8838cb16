# Robot Arm Fatigue Ledger

`fatigue` counts load cycles in remote handling arms' work logs, and reports how much fatigue life
each joint has used and which tasks used it.
