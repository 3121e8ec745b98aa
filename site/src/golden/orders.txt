1 | 2 words | FERN-4-EEL-REEL | At least 90% L leaves; No D leaves
2 | 2 words | CROCUS-4-SISAL-COCOA | At least 30% A leaves; No C leaves; Exactly 15 L leaves
3 | 2 words | XENON-4-EIDER-NECTAR | At least 25% I leaves; No N leaves; At least 100 leaves in all
4 | 2 words | HAZEL-5-ZEBRA-EGRET | At least 30% G leaves; No Z leaves; Some B leaves, and at least twice as many T
5 | 2 words | NOON-5-ONION-ICICLE | At least 35% C leaves; No R leaves; At least 500 leaves in all
6 | 2 words | BIRCH-5-RAIN-NECTAR | At least 30% A leaves; No R leaves; Exactly 16 C leaves
7 | 3 words | SEDGE-5-EEL-SEDGE-LICHEN | No E leaves; Exactly 6 G leaves; From 20% to 25% C leaves
8 | 3 words | VOLE-5-OLIVE-LOAM-VELVET | At least 40% E leaves; No L leaves; At least 500 leaves in all
9 | 3 words | ARUM-5-MIST-ACACIA-TWIG | At least 55% C leaves; No O leaves; From 30% to 35% I leaves; Exactly 10 G leaves
10 | 3 words | YARROW-5-RAIN-ACACIA-CRESS | At least 35% S leaves; No L leaves; Some N leaves, and at least twice as many E; At least 1,000 leaves in all
11 | 3 words | GOOSE-5-EARTH-GRASS-ONION | At least 50% N leaves; No L leaves; Some H leaves, and at least twice as many A; Exactly 10 R leaves
12 | 3 words | ISLET-5-TREE-SEDGE-RILL | At least 30% L leaves; No S leaves; Some G leaves, and at least twice as many I; At least 60 leaves in all
13 | 3 words | GINKGO-5-NETTLE-TROUT-ELDER | At least 30% R leaves; No S leaves; At least 300 leaves in all; From 15% to 20% L leaves
14 | 3 words | SORREL-5-RAIN-SEDGE-ONION | At least 45% N leaves; No R leaves; At least 100 leaves in all; From 5% to 10% E leaves
15 | 3 words | RIVER-5-ISLET-LAUREL-ACACIA | At least 30% C leaves; No L leaves; At least 100 leaves in all; Exactly 29 R leaves
16 | 3 words | XYLEM-6-EEL-YUCCA-ARUM | At least 45% L leaves; No Y leaves; From 15% to 20% U leaves; Exactly 16 M leaves
17 | 3 words | REEL-6-RAIN-NECTAR-TROUT | At least 25% A leaves; No R leaves; From 15% to 20% O leaves; Exactly 38 C leaves
18 | 3 words | ROOT-6-TUFT-ONION-URCHIN | At least 40% N leaves; No T leaves; From 5% to 10% R leaves; Some C leaves, and at least twice as many I
19 | 3 words | UMBER-6-MOSS-BAOBAB-OAK | At least 80% A leaves; No M leaves; Some S leaves, and at least twice as many K
20 | 3 words | TREE-6-EGRET-RILL-IRIS | At least 25% S leaves; No D leaves; Some G leaves, and at least twice as many L
21 | 3 words | AZALEA-6-ZINC-LEAF-CROCUS | No L leaves; Some F leaves, and at least twice as many O; Exactly 9 A leaves
22 | 3 words | ZEPHYR-6-EIDER-DODO-HOLLY | At least 60% O leaves; No H leaves; Exactly 12 L leaves; Some Y leaves, and at least twice as many I
23 | 3 words | LOTUS-6-ORCHID-HIVE-EEL | At least 40% L leaves; No W leaves; At least 100 leaves in all; Exactly 21 I leaves
24 | 3 words | WOOD-6-WREN-OAK-RIVER | At least 25% V leaves; No L leaves; Exactly 12 A leaves; Some K leaves, and at least twice as many I
25 | 3 words | XYST-6-TUFT-SEDGE-DAISY | No S leaves; At least 300 leaves in all; From 10% to 15% G leaves
26 | 3 words | GRASS-6-GINKGO-ICICLE-CLOVER | No G leaves; At least 1,000 leaves in all; Some K leaves, and at least twice as many V
27 | 3 words | IRIS-6-SEDGE-GULL-REEL | At least 40% L leaves; No R leaves; Exactly 24 E leaves; Some I leaves, and at least twice as many U
28 | 3 words | GLEN-6-LEAF-ALDER-FIR | At least 30% R leaves; No L leaves; Exactly 31 I leaves; At least 100 leaves in all
29 | 3 words | SPORE-6-EGRET-SPORE-RAIN | No E leaves; At least 600 leaves in all; From 15% to 20% T leaves
30 | 3 words | CLOVER-6-EEL-LILY-VELVET | At least 45% I leaves; No V leaves; Some T leaves, and at least twice as many Y
31 | 4 words | SISAL-6-LEAF-FLAX-IRIS-XENON | No I leaves; From 15% to 20% N leaves; At least 300 leaves in all
32 | 4 words | QUIVER-6-QUILL-INDIGO-EGRET-DEW | At least 25% G leaves; No A leaves; At least 900 leaves in all; Some L leaves, and at least twice as many W
33 | 4 words | JUNE-6-NOON-EARTH-UPLAND-DEER | At least 50% O leaves; No M leaves; From 10% to 15% A leaves; Exactly 6 L leaves
34 | 4 words | TREE-6-REEL-LOAM-TREE-MEADOW | At least 30% E leaves; No I leaves; Some D leaves, and at least twice as many A; At least 300 leaves in all
35 | 4 words | JADE-6-EARTH-JUNGLE-NETTLE-DEER | At least 25% T leaves; No S leaves; Some G leaves, and at least twice as many L; At least 400 leaves in all
36 | 4 words | RIVER-6-VIOLET-ONION-EEL-LOTUS | At least 40% N leaves; No A leaves; From 10% to 15% S leaves; At least 900 leaves in all
37 | 4 words | DELL-6-EGRET-RIVER-TULIP-UMBER | At least 25% I leaves; No N leaves; At least 1,000 leaves in all; From 5% to 10% L leaves
38 | 4 words | ACACIA-6-CROCUS-RILL-STEM-LOAM | No C leaves; At least 1,000 leaves in all; From 20% to 25% M leaves
39 | 4 words | AZALEA-6-ELDER-DAMSON-ORCHID-LILY | No E leaves; Some C leaves, and at least twice as many Y; At least 900 leaves in all
40 | 4 words | BRIAR-6-ARUM-BEE-IVY-ROOT | At least 45% O leaves; No B leaves; Exactly 6 V leaves; Some M leaves, and at least twice as many E
41 | 4 words | SORREL-6-EGRET-ROOT-SISAL-ISLET | At least 30% T leaves; No S leaves; From 10% to 15% A leaves; At least 1,000 leaves in all
42 | 4 words | QUARTZ-6-ZEST-SORREL-RILL-ACACIA | At least 55% C leaves; No N leaves; At least 1,000 leaves in all; Some O leaves, and at least twice as many L
43 | 4 words | PINE-6-PEPPER-NECTAR-ACORN-CROCUS | At least 40% E leaves; No L leaves; At least 1,000 leaves in all; From 5% to 10% O leaves
44 | 4 words | GLEN-6-LOTUS-UMBEL-EGRET-SISAL | No E leaves; Some B leaves, and at least twice as many A; From 10% to 15% G leaves
45 | 4 words | DAMSON-6-ASH-HUSH-OTTER-NUT | At least 35% U leaves; No I leaves; From 10% to 15% T leaves; At least 100 leaves in all
46 | 4 words | STEM-6-SEDGE-EARTH-MEADOW-REED | At least 25% H leaves; No L leaves; Some W leaves, and at least twice as many A; Exactly 6 G leaves
47 | 4 words | KAPOK-6-ONION-ACORN-KIWI-REED | At least 50% N leaves; No L leaves; Some W leaves, and at least twice as many E; From 30% to 35% I leaves
48 | 4 words | MOSS-6-SORREL-ELM-LEAF-MEADOW | At least 30% A leaves; No M leaves; Some R leaves, and at least twice as many D; From 15% to 20% O leaves
49 | 4 words | RIVER-6-IVY-RIVER-YUCCA-UNFURL | At least 25% V leaves; No M leaves; From 5% to 10% F leaves; At least 1,000 leaves in all
50 | 4 words | FLUFF-6-FENNEL-ELM-UMBEL-NEST | At least 30% M leaves; No R leaves; At least 600 leaves in all; Exactly 6 B leaves
51 | 4 words | JADE-6-JAY-EEL-ASH-HUSH | At least 40% S leaves; No E leaves; Exactly 6 Y leaves
52 | 4 words | NOON-6-NETTLE-ELM-OAK-TULIP | At least 30% L leaves; No R leaves; Some A leaves, and at least twice as many M; At least 300 leaves in all
53 | 4 words | GINKGO-6-KERNEL-OTTER-LOAM-NUT | At least 35% T leaves; No K leaves; Exactly 38 E leaves; From 10% to 15% U leaves
54 | 4 words | IBIS-6-BULB-SEED-LILY-YEAST | At least 25% E leaves; No B leaves; At least 500 leaves in all; Exactly 36 D leaves
55 | 4 words | VALE-6-VINE-ARUM-EGRET-GLEN | At least 30% T leaves; No A leaves; From 15% to 20% L leaves; Some I leaves, and at least twice as many N
56 | 4 words | NETTLE-6-NOON-LAUREL-UNFURL-FIR | At least 35% R leaves; No N leaves; Exactly 2 T leaves; From 10% to 15% E leaves
57 | 4 words | HIVE-6-VETCH-INDIGO-NOON-CEDAR | At least 60% O leaves; No L leaves; Exactly 15 A leaves; Some T leaves, and at least twice as many G
58 | 4 words | MAPLE-6-MEADOW-DAMSON-OTTER-TREE | At least 45% E leaves; No M leaves; Exactly 31 N leaves; At least 500 leaves in all
59 | 4 words | SEED-6-EEL-DEER-REED-SISAL | At least 75% L leaves; No S leaves; From 10% to 15% I leaves
60 | 4 words | MEADOW-6-MAPLE-AZALEA-ELM-LOAM | At least 50% Z leaves; No F leaves; From 15% to 20% P leaves; At least 3,000 leaves in all
61 | 4 words | ZEBRA-7-EGRET-THORN-GLEN-NOON | At least 50% O leaves; No E leaves; From 10% to 15% L leaves
62 | 4 words | IRIS-7-SPORE-OLIVE-RILL-ELM | At least 45% L leaves; No D leaves; At least 200 leaves in all; Exactly 21 V leaves
63 | 4 words | REED-7-REEL-LILY-ICICLE-DEW | At least 45% C leaves; No A leaves; Some W leaves, and at least twice as many Y; From 25% to 30% E leaves
64 | 4 words | BRIAR-7-REED-BUD-IRIS-DEW | At least 55% E leaves; No I leaves; At least 700 leaves in all; Some U leaves, and at least twice as many W
65 | 4 words | POOL-7-POPPY-YOLK-OAK-KNOLL | At least 50% L leaves; No W leaves; From 15% to 20% N leaves
66 | 4 words | LAUREL-7-RAIN-ALDER-LEAF-NETTLE | At least 40% E leaves; No A leaves; From 10% to 15% T leaves
67 | 4 words | ORCHID-7-REED-DEER-EEL-LAUREL | At least 45% A leaves; No W leaves; From 45% to 50% U leaves
68 | 4 words | RIVER-7-VOLE-IVY-LILY-ONION | At least 40% N leaves; No A leaves; From 40% to 45% Y leaves; Exactly 2 R leaves
69 | 4 words | ZINNIA-7-ARUM-REED-ZEPHYR-HUSH | At least 30% U leaves; No A leaves; Exactly 7 M leaves; Some D leaves, and at least twice as many S
70 | 4 words | KNOLL-7-ONION-LOAM-KERNEL-MIMOSA | At least 30% I leaves; No K leaves; From 45% to 50% N leaves; Some R leaves, and at least twice as many S
71 | 4 words | UPLAND-7-ALDER-PETAL-TULIP-IRIS | At least 25% R leaves; No A leaves; At least 700 leaves in all; Some U leaves, and at least twice as many S
72 | 4 words | ICICLE-7-ELDER-RIVER-DEER-LOTUS | At least 25% V leaves; No A leaves; From 25% to 30% I leaves; Some C leaves, and at least twice as many U
73 | 4 words | ZEPHYR-7-ELM-ZEBRA-POOL-BRIAR | At least 25% R leaves; No P leaves; Exactly 35 L leaves; At least 100 leaves in all
74 | 4 words | XERIC-7-CEDAR-EIDER-ASH-SEDGE | At least 30% D leaves; No L leaves; Exactly 35 G leaves; At least 1,000 leaves in all
75 | 4 words | YOLK-7-KNOLL-YAM-OTTER-MIST | At least 35% T leaves; No K leaves; From 10% to 15% I leaves; Exactly 28 E leaves
76 | 4 words | NEWT-7-TREE-NEWT-REED-ELM | At least 40% M leaves; No N leaves; Some D leaves, and at least twice as many L
77 | 4 words | LAUREL-7-EEL-REED-URCHIN-HAZEL | At least 85% L leaves; No U leaves; Some I leaves, and at least twice as many Z; Exactly 28 D leaves
78 | 4 words | ZEPHYR-7-HAZEL-YEAST-ZEBRA-PETAL | At least 25% A leaves; No P leaves; Some S leaves, and at least twice as many B; At least 100 leaves in all
79 | 4 words | COCOA-7-AZALEA-ZAMIA-ONION-ELDER | At least 40% L leaves; No W leaves; Some N leaves, and at least twice as many D; Exactly 2 C leaves
80 | 4 words | NOON-7-ONION-NOON-ICICLE-EEL | At least 55% C leaves; No T leaves; At least 10,000 leaves in all; From 40% to 45% L leaves
81 | 4 words | ALDER-7-ACORN-NEST-LICHEN-TROUT | At least 25% U leaves; No L leaves; At least 700 leaves in all; Some I leaves, and at least twice as many S
82 | 4 words | FLUFF-7-URCHIN-HERON-EGRET-OAK | At least 25% R leaves; No D leaves; Some K leaves, and at least twice as many G; From 5% to 10% A leaves
83 | 4 words | MIST-7-SEED-DELL-ISLET-LOTUS | At least 40% E leaves; No I leaves; At least 1,000 leaves in all
84 | 4 words | QUINOA-7-QUIVER-NEWT-ICICLE-ASH | At least 45% C leaves; No N leaves; Exactly 7 S leaves; At least 1,000 leaves in all
85 | 4 words | QUINOA-7-OWL-INDIGO-QUILL-NOON | At least 40% W leaves; No E leaves; From 40% to 45% L leaves; At least 2,000 leaves in all
86 | 4 words | LAUREL-7-LOAM-UPLAND-MOSS-ACORN | At least 30% O leaves; No A leaves; Some D leaves, and at least twice as many S; From 10% to 15% C leaves
87 | 4 words | YARROW-7-RAIN-ASH-OWL-LICHEN | At least 25% H leaves; No O leaves; From 20% to 25% S leaves; Some W leaves, and at least twice as many C
88 | 4 words | MOON-7-OWL-NECTAR-LICHEN-HOLLY | No N leaves; Some A leaves, and at least twice as many C; At least 2,000 leaves in all
89 | 4 words | FERN-7-FERN-NEWT-THORN-WOOD | At least 40% O leaves; No F leaves; At least 800 leaves in all
90 | 4 words | TREE-7-ELDER-LEAF-DEER-FERN | At least 70% R leaves; No I leaves; At least 5,000 leaves in all
91 | 4 words | ELDER-7-REED-LILY-ELDER-YEW | At least 55% D leaves; No A leaves; Some W leaves, and at least twice as many I
92 | 4 words | TREE-7-REED-EIDER-TROUT-IVY | At least 55% D leaves; No L leaves; Some O leaves, and at least twice as many V; From 15% to 20% Y leaves
93 | 4 words | LILY-7-ISLET-ELM-TULIP-UPLAND | At least 35% L leaves; No R leaves; Some D leaves, and at least twice as many P; At least 600 leaves in all
94 | 4 words | HIVE-7-EARTH-ARUM-VINE-IBIS | At least 30% B leaves; No L leaves; Exactly 29 H leaves; Some N leaves, and at least twice as many U
95 | 4 words | NEWT-7-TWIG-GRASS-NETTLE-REEL | At least 25% S leaves; No T leaves; At least 700 leaves in all
96 | 4 words | ARUM-7-ACACIA-MIST-RIVER-EGRET | At least 30% I leaves; No L leaves; From 10% to 15% T leaves; At least 5,000 leaves in all
97 | 4 words | LEAF-7-ASH-FROND-OWL-EGRET | At least 25% G leaves; No A leaves; At least 400 leaves in all; Exactly 22 L leaves
98 | 4 words | LILY-7-YARROW-LOAM-WEED-ELM | At least 40% M leaves; No L leaves; At least 300 leaves in all; Some R leaves, and at least twice as many A
99 | 4 words | WEED-7-EIDER-RIVER-DAISY-AZALEA | At least 40% I leaves; No C leaves; At least 10,000 leaves in all
100 | 4 words | BIRCH-7-BULB-IBIS-REED-DAMSON | At least 35% L leaves; No I leaves; At least 1,000 leaves in all; Some M leaves, and at least twice as many U
