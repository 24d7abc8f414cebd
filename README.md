# Factory noise dose collector
A server that works out each job's daily noise dose from sound level meters and a rota.
