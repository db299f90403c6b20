title Appliance test lab

network 10 management
network 20 client traffic
network 30 server traffic
network 40 storage
network 50 failover heartbeat
network 60 packet capture
network 70 firmware images

device traffic-gen
  port mgmt 10
  port tx 20,30

device core
  port 1 10
  port 2 20,30
  port 3 10-30,50,70
  port 4 10-30,50-70
  port 5 10,40-70

device rack-a
  port up 10-30,50,70
  port peer 50
  port 1 10-30,50,70
  port 2 10,20,70

device rack-b
  port up 10,20,50-70    # 30 was left out.
  port peer none
  port 1 10-30,50,70
  port 2 10,60

device services
  port up 10,60,70       # Storage and the heartbeat stop here.
  port 1 10,40,70
  port 2 10,60
  port desk 10

device firewall-1
  port eth0 10-30,50,70
device balancer
  port eth0 10,20,70
device firewall-2
  port eth0 10-30,50,70
device tap
  port eth0 10,60
device nas
  port bond0 10,40,70
device analyzer
  port eth0 10,60

cable traffic-gen:mgmt core:1
cable traffic-gen:tx core:2
cable core:3 rack-a:up
cable core:4 rack-b:up
cable core:5 services:up
cable rack-a:peer rack-b:peer
cable rack-a:1 firewall-1:eth0
cable rack-a:2 balancer:eth0
cable rack-b:1 firewall-2:eth0
cable rack-b:2 tap:eth0
cable services:1 nas:bond0
cable services:2 analyzer:eth0

need 10 traffic-gen firewall-1 firewall-2 balancer nas
need 20,30 traffic-gen firewall-1 firewall-2
need 50 firewall-1 firewall-2
