// One file of each kind. The roll call's members are those of the list.
import ./sheet { Kind }

const members = """
  Member,Constituency,Party,From,To
  Ada Holm,North,Farmers,2024-01-01,
  Leo Marsh,South,Farmers,2024-01-01,2024-03-31
  Leo Marsh,South,Independent,2024-04-01,
  """

const roll_call = """
  Date,Bill,Question,Member,Ballot
  2024-03-01,Canals Bill,Second reading,Ada Holm,aye
  2024-03-01,Canals Bill,Second reading,Leo Marsh,no
  2024-05-01,Canals Bill,Final passage,Ada Holm,aye
  """

pub table example_of(kind: Kind) -> Str {
  :members   => members
  :roll_call => roll_call
}
