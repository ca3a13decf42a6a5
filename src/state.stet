// The stored tables. This module's parts have their rows, the rules that every change to them has
// to follow, and the check behind each of those.
part state/rows, state/rules, state/checks

import json { Json }
import server/private_rows { Private }
import server/saved_state { Tx }
import server/store
import ./areas { Quantities }
import ./assessment { Fault, Findings, Points }
import ./billing { Figures }
import ./changes
import ./coverage { Coverage, Number, Piece }
import ./invariants
import ./outline { Drawing }
import ./pricing { Station, Stations }
import ./rock_class { Price, RockClass }
import ./statement { Line }
import ./units { Area, Chainage, Francs }
import ./books

// Each key begins with a tunnel's id, which is also the owner of each Private row.
pub type State {
  pub tunnels: store.Table<Text, Private<Tunnel>> = store.Table(),
  pub roles: store.Table<(Text, Text), Role, store.InMemory, RoleIndexes> = store.Table(),

  pub outlines: store.Table<(Text, Text), Private<Drawing>> = store.Table(),  // by name
  pub rock_classes: RockClasses = store.Table(),  // by name
  pub stretches: store.Table<(Text, Int), Private<Design>> = store.Table(),  // numbered from 1
  pub layouts: Coverages = store.Table(),  // where each stretch applies

  pub sections: Sections = store.Table(),  // by id

  // These two can outgrow memory. The first is by section, and the second is numbered from 1.
  pub measurements: store.Table<(Text, Text), Private<Measurement>, store.OnDisk> = store.Table(),
  pub surveys: Surveys = store.Table(),

  pub acceptances: Acceptances = store.Table(),  // by survey
  pub ledgers: Coverages = store.Table(),        // where each survey is paid

  // Certificates are numbered from 1, and their entries can outgrow memory.
  pub certificates: Certificates = store.Table(),
  pub entries: AllEntries = store.Table(),
  pub certified: Coverages = store.Table(),  // where each survey stands certified
}

pub State is store.Tables

pub const database = saved_state.Database<State>.new()

pub fn State.role(self, tunnel: Str, member: Str) -> Role? { @roles.get((tunnel, member)) }

// The account role of the operator's admin, who creates tunnels.
pub const admin_role = 1

// ## Tables and indexes

// These tables are also passed around by themselves.
pub type RockClasses = store.Table<(Text, Text), Private<RockClass>>
pub type Sections = store.Table<(Text, Text), Private<Section>, store.InMemory, SectionIndexes>
pub type Surveys = store.Table<(Text, Int), Private<Survey>, store.OnDisk>
pub type Acceptances = store.Table<(Text, Int), Private<Signature>>
pub type Certificates = store.Table<(Text, Int), Private<Certificate>>
pub type AllEntries = store.Table<(Text, Int), Private<Entries>, store.OnDisk>
pub type Coverages = store.Table<Text, Private<Coverage>>

pub data RoleIndexes { member: store.Index<Text>, engineers: store.Index<Text> }

pub RoleIndexes is store.Indexes<(Text, Text), Role> {
  fn add_keys(edit self, key: (Text, Text), role: Role) {
    (tunnel, member) = key
    @member.add(member)
    if role is :engineer { @engineers.add(tunnel) }
  }
}

pub data SectionIndexes { chainage: store.Index<(Text, Int)> }

pub SectionIndexes is store.Indexes<(Text, Text), Private<Section>> {
  fn add_keys(edit self, key: (Text, Text), stored: Private<Section>) {
    @chainage.add((key.0, stored.read_for_index(@chainage).chainage.units))
  }
}
