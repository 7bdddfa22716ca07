// Memories outlive the program that wrote them, so these exact words must never change.
expect signature == 0x534c_4944_4552_0001
expect Status { phase: :idle, epoch: 0, top: 4 }.encode() == 0x0000_0000_0000_0004
expect Status { phase: :relinking, epoch: 5, top: 9 }.encode() == 0x4000_0005_0000_0009
expect Status { phase: :sliding, epoch: 5, top: max_words }.encode() == 0x8000_0005_ffff_ffff
expect Cursor { from: 9, to: 5 }.encode() == 0x0000_0009_0000_0005
expect Header { is_gap: false, links: 2, words: 7 }.encode() == 0x0000_0002_0000_0007
expect Header { is_gap: true, links: 0, words: 7 }.encode() == 0xffff_ffff_0000_0007
expect link_to(9) == 0x0000_0009_0000_0009
expect link_target(0x0000_0005_0000_0009, 0) == 9 and link_target(0x0000_0005_0000_0009, 1) == 5
expect Status.decode(0xc000_0005_0000_0004) == Status { phase: :applying, epoch: 5, top: 4 }
expect log_head(7) == 0x4752_5550_0000_0007 and entry_at(21, 0) == 22 and entry_at(21, 2) == 26
