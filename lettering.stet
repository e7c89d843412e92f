// Draws connected Arabic letters as whole words, with no seams between the pieces.
//
// Make a Font from your forms, Chain some of them, and draw the Line that the chain gives. With
// an Alphabet, a chain can be made from text.

pub module

import ./alphabet
import ./chain
import ./font
import ./line
import ./outline
import ./script
import ./spelling

// Ink is merged on a grid with this many cells along each side of a pixel.
pub const cells_per_pixel = outline.grid

pub type Coordinate = outline.Coordinate
pub type UnitsPerEm = outline.UnitsPerEm
pub type PixelsPerEm = outline.PixelsPerEm
pub type Step = outline.Step

pub type Form = font.Form
pub type Entry = font.Entry
pub type Exit = font.Exit
pub type Stretch = font.Stretch
pub type Stroke = font.Stroke
pub type Font = font.Font
pub type BadForm = font.BadForm

pub type Alphabet = alphabet.Alphabet
pub type Shapes = alphabet.Shapes
pub type LamAlef = alphabet.LamAlef
pub type Mark = alphabet.Mark
pub type Anchors = alphabet.Anchors
pub type Anchor = alphabet.Anchor
pub type Place = script.Place
pub type Role = alphabet.Role
pub type BadAlphabet = alphabet.BadAlphabet
pub type BadText = spelling.BadText
pub type Missing = spelling.Missing

pub type Chain = chain.Chain
pub type Width = chain.Width
pub type Kashidas = chain.Kashidas
pub type Fit = chain.Fit
pub type UnknownForm = chain.UnknownForm
pub type NoJoin = chain.NoJoin

pub type Line = line.Line
pub type Painter = line.Painter
