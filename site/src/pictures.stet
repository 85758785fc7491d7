// The pictures that stand in for addresses. A house has a door, an animal and a tree, and an
// envelope shows one of each.

import json { Json }

pub type Kind = door | animal | tree

pub const pictures_per_kind = 8

pub table Picture | kind: Kind | label: Str {
  red_door        | :door      | "red door"
  orange_door     | :door      | "orange door"
  yellow_door     | :door      | "yellow door"
  green_door      | :door      | "green door"
  blue_door       | :door      | "blue door"
  purple_door     | :door      | "purple door"
  pink_door       | :door      | "pink door"
  black_door      | :door      | "black door"
  goose           | :animal    | "goose"
  cat             | :animal    | "cat"
  sheep           | :animal    | "sheep"
  pig             | :animal    | "pig"
  hen             | :animal    | "hen"
  fox             | :animal    | "fox"
  rabbit          | :animal    | "rabbit"
  cow             | :animal    | "cow"
  pear            | :tree      | "pear tree"
  apple           | :tree      | "apple tree"
  cherry          | :tree      | "cherry tree"
  maple           | :tree      | "maple"
  pine            | :tree      | "pine"
  willow          | :tree      | "willow"
  birch           | :tree      | "birch"
  lilac           | :tree      | "lilac"
}

Picture is Json

pub fn Kind.pictures(self) -> List<Picture> { Picture.all.filter(picture => picture.kind == self) }

// The three ways to take two pictures from an address.
pub table Pairing | first: Kind | second: Kind {
  door_and_animal | :door       | :animal
  door_and_tree   | :door       | :tree
  animal_and_tree | :animal     | :tree
}

Pairing is Json

pub data Address { door: Picture, animal: Picture, tree: Picture }
  where door.kind == :door and animal.kind == :animal and tree.kind == :tree

Address is Json

pub fn Address.picture(self, kind: Kind) -> Picture {
  claim result.kind == kind and (result == @door or result == @animal or result == @tree)

  match kind {
    :door => @door
    :animal => @animal
    :tree => @tree
  }
}

// Puts a picture in place of the one of its kind.
pub fn Address.set(edit self, picture: Picture) {
  match picture.kind {
    :door => @door = picture
    :animal => @animal = picture
    :tree => @tree = picture
  }
}

pub fn all_addresses() -> List<Address> {
  var addresses = List<Address>()
  for door in Kind.door.pictures() {
    for animal in Kind.animal.pictures() {
      for tree in Kind.tree.pictures() { addresses.push(Address { door, animal, tree }) }
    }
  }

  addresses
}
