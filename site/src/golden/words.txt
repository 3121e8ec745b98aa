ASH ARUM ACORN ALDER ACACIA AZALEA
BEE BUD BULB BIRCH BRIAR BAOBAB
CEDAR COCOA CRESS CACTUS CLOVER CROCUS
DEW DEER DELL DODO DAISY DAMSON
EEL ELM EARTH EGRET EIDER ELDER
FIR FERN FLAX FLUFF FROND FENNEL
GLEN GULL GOOSE GORSE GRASS GINKGO
HIVE HUSH HAZEL HEATH HERON HOLLY
IVY IBIS IRIS ISLET ICICLE INDIGO
JAY JADE JUNE JASPER JUJUBE JUNGLE
KALE KELP KIWI KAPOK KNOLL KERNEL
LEAF LILY LOAM LOTUS LAUREL LICHEN
MIST MOON MOSS MAPLE MEADOW MIMOSA
NUT NEST NEWT NOON NECTAR NETTLE
OAK OWL OLIVE ONION OTTER ORCHID
PEAT PINE POOL PETAL POPPY PEPPER
QUAIL QUILL QUARTZ QUINCE QUINOA QUIVER
RAIN REED REEL RILL ROOT RIVER
SEED STEM SEDGE SISAL SPORE SORREL
TREE TUFT TWIG THORN TROUT TULIP
URN UMBEL UMBER UNFURL UPLAND URCHIN
VALE VINE VOLE VETCH VELVET VIOLET
WEED WOOD WREN WATER WHORL WILLOW
XYST XENIA XENON XERIC XYLEM XYLOSE
YAM YEW YOLK YEAST YUCCA YARROW
ZEST ZINC ZAMIA ZEBRA ZEPHYR ZINNIA
AZOLLA BRACKEN CROZIER PINNA RACHIS SORUS
