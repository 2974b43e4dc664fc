// The box of crayons. A shape is filled with its crayon's color, and outlined with its edge.
pub table Crayon | color: Literal | edge: Literal {
  black          | "#3a3340"      | "#241f29"
  slate          | "#66708c"      | "#3c435c"
  gray           | "#c3c4cf"      | "#74768a"
  white          | "#fffefa"      | "#6c7391"
  cream          | "#f8e6b8"      | "#a9834a"
  sand           | "#e8c98a"      | "#c29a55"
  tan            | "#cf9358"      | "#7e4e26"
  cocoa          | "#b37a4e"      | "#5f391e"
  brown          | "#8f5a34"      | "#55311a"
  peach          | "#fbcfa8"      | "#b36b45"
  pink           | "#f799b8"      | "#c94a7b"
  red            | "#e63c32"      | "#961c1c"
  orange         | "#f68b24"      | "#b5520e"
  gold           | "#f3b922"      | "#a56d0a"
  yellow         | "#ffdf3d"      | "#e08f12"
  lime           | "#b4d957"      | "#6e9c2c"
  olive          | "#b5b24e"      | "#77762a"
  green          | "#62b548"      | "#2d7430"
  pine           | "#2f8455"      | "#17503a"
  teal           | "#2bb3ab"      | "#146f72"
  frost          | "#d3e6f5"      | "#8fb0d3"
  ice            | "#c9f2ff"      | "#1c3d8a"
  sky            | "#86c8f2"      | "#3f86c4"
  blue           | "#3673d6"      | "#1c3d8a"
  navy           | "#2b3c80"      | "#171f4d"
  lilac          | "#c5a5e8"      | "#7c58ad"
  purple         | "#9147b8"      | "#54226f"
}
