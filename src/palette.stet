// The color of each kind of part.
import extra/tui { Style }
import ./slip { Status }
import ./vocabulary { Role }

pub table style_of(role: Role) -> Style {
  :place(:street)                    => Style { color: :green, bold: true }
  :place(:neighborhood)              => Style { color: :cyan, bold: true }
  :place(:district)                  => Style { color: :yellow, bold: true }
  :place(:postal_code)               => Style { color: :magenta, bold: true }
  :place(:city) or :place(:province) => Style { color: :numbered(12) }
  :complex or :alley or :number or :unit(_) or :rt or :rw => Style { color: :green }
  :recipient or :phone               => Style { bold: true }
  :cod(_)                            => Style { color: :red, bold: true }
  :sender or :sender_heading         => Style { color: :numbered(137) }
  :landmark                          => Style { italic: true }
  :note                              => Style {}
  :source or :checked or :confirmed  => muted
}

pub table status_style(status: Status) -> Style {
  :ready    => Style { color: :green }
  :in_doubt => Style { color: :yellow, bold: true }
  :conflict => Style { color: :red, bold: true }
}

pub const muted = Style { dim: true }
