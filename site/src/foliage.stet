// What each letter's leaf looks like.
import ./words { Letter }

// `plumpness` is half of a leaf's width, beside its length. `lobes` are counted along one edge, and
// `cut` is how far the gaps between them reach toward the midrib.
pub data Foliage { color: Literal, plumpness: F64, lobes: Int, cut: F64 }

pub table of(letter: Letter) -> Foliage {
  :a => Foliage { color: "#9a7a1c", plumpness: 0.17, lobes: 7, cut: 0.6 }
  :b => Foliage { color: "#3a6a80", plumpness: 0.2, lobes: 4, cut: 0.5 }
  :c => Foliage { color: "#1f7a6c", plumpness: 0.16, lobes: 8, cut: 0.7 }
  :d => Foliage { color: "#a04a28", plumpness: 0.18, lobes: 6, cut: 0.6 }
  :e => Foliage { color: "#27603c", plumpness: 0.15, lobes: 9, cut: 0.7 }
  :f => Foliage { color: "#6b7d1e", plumpness: 0.16, lobes: 9, cut: 0.75 }
  :g => Foliage { color: "#587a62", plumpness: 0.18, lobes: 6, cut: 0.65 }
  :h => Foliage { color: "#7d5a62", plumpness: 0.16, lobes: 5, cut: 0.4 }
  :i => Foliage { color: "#467088", plumpness: 0.12, lobes: 9, cut: 0.5 }
  :j => Foliage { color: "#12765a", plumpness: 0.18, lobes: 5, cut: 0.6 }
  :k => Foliage { color: "#74602a", plumpness: 0.19, lobes: 7, cut: 0.5 }
  :l => Foliage { color: "#4a852c", plumpness: 0.16, lobes: 8, cut: 0.65 }
  :m => Foliage { color: "#80434f", plumpness: 0.19, lobes: 6, cut: 0.7 }
  :n => Foliage { color: "#28595a", plumpness: 0.15, lobes: 7, cut: 0.55 }
  :o => Foliage { color: "#a5661f", plumpness: 0.19, lobes: 5, cut: 0.5 }
  :p => Foliage { color: "#84507a", plumpness: 0.18, lobes: 6, cut: 0.55 }
  :q => Foliage { color: "#5f5585", plumpness: 0.16, lobes: 7, cut: 0.6 }
  :r => Foliage { color: "#86402f", plumpness: 0.14, lobes: 8, cut: 0.6 }
  :s => Foliage { color: "#76822f", plumpness: 0.13, lobes: 10, cut: 0.6 }
  :t => Foliage { color: "#38591f", plumpness: 0.17, lobes: 6, cut: 0.7 }
  :u => Foliage { color: "#5f5c7c", plumpness: 0.18, lobes: 5, cut: 0.45 }
  :v => Foliage { color: "#6c456c", plumpness: 0.19, lobes: 7, cut: 0.65 }
  :w => Foliage { color: "#35807f", plumpness: 0.13, lobes: 10, cut: 0.7 }
  :x => Foliage { color: "#575f52", plumpness: 0.16, lobes: 4, cut: 0.7 }
  :y => Foliage { color: "#8c8012", plumpness: 0.16, lobes: 8, cut: 0.5 }
  :z => Foliage { color: "#a05248", plumpness: 0.15, lobes: 9, cut: 0.6 }
}
