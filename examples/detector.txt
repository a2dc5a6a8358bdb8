# The detector that's simulated unless you name another. It has 4,096 channels.
#
# name       links  channels  bits  rate  before  after
tracker      20     128       8     64    1       1
calorimeter  14     64        12    160   3       12
endcap       1      128       12    256   3       12
muon         8      64        4     320   100     23
