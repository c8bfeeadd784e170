# Dashboard Charging Planner

A TCP server that plans an electric car's charging stops along a route.
